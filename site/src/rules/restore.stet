// What restoring a backup does to each client. A client is known by their id, whatever their name.
import ./account { Account }

// Any client here who doesn't stay is erased, and then the `restored` ones are brought in.
pub data Plan { restored: Map<Text, Account>, left_out: Map<Text, Text> }

// Whether whatever is here for this client stays as it is.
pub fn Plan.spares(self, id: Str) -> Bool { @left_out.has(id) }

pub fn plan_restore(backup: Map<Text, Account>) -> Plan {
  // Records that disagree with their statements are never brought in.
  claim every _, account in result.restored { account.is_reconciled() }

  left_out = altered(backup)
  Plan { restored: backup.filter((id, _) => not left_out.has(id)), left_out }
}

// The names, by id, of the clients whose records don't agree with their statements.
pub fn altered(accounts: Map<Text, Account>) -> Map<Text, Text> {
  claim every id: Text {
    result.get(id)
      == if accounts.get(id) is some(it) and not it.is_reconciled() { it.name } else { none }
  }

  var names = Map<Text, Text>()
  for id, account in accounts {
    if not account.agrees_with_statements() { names[id] = account.name }
  }

  names
}
