{"accounts":{"acme":{"name":"Acme","currency":"usd","is_archived":false,"contract":{"start":"2027-02","first_terms":{"monthly":1200,"rollover":300,"rollover_months":1,"rounding":"up","step":15,"minimum":0,"senior_percent":150,"extra_rate":120.00},"revisions":[],"blocks":[{"id":2,"label":"Audit","minutes":240,"from":"2027-03-01","through":"2027-05-31"}]},"entries":[{"id":1,"report":{"day":"2027-02-15","consultant":"Ada","grade":"standard","worked":710,"note":"Migration"},"stated_in":"2027-02"},{"id":3,"report":{"day":"2027-03-02","consultant":"Sam","grade":"senior","worked":230,"note":"Strategy"}},{"id":4,"report":{"day":"2027-03-09","consultant":"Ada","grade":"standard","worked":360,"note":"Reports"}}],"withdrawn":[],"issued":[{"statement":{"month":"2027-02","terms":{"monthly":1200,"rollover":300,"rollover_months":1,"rounding":"up","step":15,"minimum":0,"senior_percent":150,"extra_rate":120.00},"opening":{"granted":0,"used":0,"expired":0,"remaining":0,"extra":0},"corrected":{"granted":0,"used":0,"expired":0,"remaining":0,"extra":0},"closing":{"granted":1200,"used":720,"expired":180,"remaining":300,"extra":0},"work":[{"entry":{"id":1,"report":{"day":"2027-02-15","consultant":"Ada","grade":"standard","worked":710,"note":"Migration"}},"charge":{"draws":[{"grant":{"source":{"monthly":"2027-02"},"minutes":900,"from":"2027-02-01","through":"2027-02-28"},"minutes":720}],"extra":0}}],"late":[],"withdrawn":[],"carried":[{"grant":{"source":{"rollover":"2027-02"},"minutes":300,"from":"2027-02-01","through":"2027-03-31"},"left":300}],"month_cost":0.00,"correction_cost":0.00},"on":"2027-03-01","client":"Acme","currency":"usd"}],"next_id":5},"birch":{"name":"Birch","currency":"eur","is_archived":false,"contract":{"start":"2027-02","first_terms":{"monthly":600,"rollover":0,"rollover_months":1,"rounding":"up","step":30,"minimum":0,"senior_percent":150,"extra_rate":90.00},"revisions":[],"blocks":[]},"entries":[{"id":1,"report":{"day":"2027-02-03","consultant":"Ada","grade":"standard","worked":700,"note":"Workshop"}},{"id":2,"report":{"day":"2027-03-05","consultant":"Ada","grade":"standard","worked":100,"note":"Follow-up"}}],"withdrawn":[],"issued":[],"next_id":3}},"consultants":{"ada":{"name":"Ada","grade":"standard"},"sam":{"name":"Sam","grade":"senior"}}}
