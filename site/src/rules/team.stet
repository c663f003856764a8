import json { Json }
import ./terms { Grade }

pub data Consultant { name: Text, grade: Grade }
pub Consultant is Json
