{"name":"Acme","currency":"usd","is_archived":false,"contract":{"start":"2026-01","first_terms":{"monthly":600,"rollover":240,"rollover_months":1,"rounding":"up","step":15,"minimum":0,"senior_percent":150,"extra_rate":120.00},"revisions":[{"from":"2026-02","terms":{"monthly":300,"rollover":60,"rollover_months":1,"rounding":"up","step":30,"minimum":0,"senior_percent":150,"extra_rate":180.00}}],"blocks":[{"id":1,"label":"Audit","minutes":120,"from":"2026-01-15","through":"2026-02-15"}]},"entries":[{"id":4,"report":{"day":"2026-01-20","consultant":"Ada","grade":"standard","worked":50,"note":""},"stated_in":"2026-02"},{"id":2,"report":{"day":"2026-01-10","consultant":"Ada","grade":"standard","worked":710,"note":""},"stated_in":"2026-01"},{"id":5,"report":{"day":"2026-02-02","consultant":"Ada","grade":"standard","worked":40,"note":""}},{"id":6,"report":{"day":"2026-03-03","consultant":"Ada","grade":"standard","worked":20,"note":""}}],"withdrawn":[{"id":3,"report":{"day":"2026-02-20","consultant":"Ada","grade":"senior","worked":250,"note":""},"stated_in":"2026-02"}],"issued":[{"statement":{"month":"2026-01","terms":{"monthly":600,"rollover":240,"rollover_months":1,"rounding":"up","step":15,"minimum":0,"senior_percent":150,"extra_rate":120.00},"opening":{"granted":0,"used":0,"expired":0,"remaining":0,"extra":0},"corrected":{"granted":0,"used":0,"expired":0,"remaining":0,"extra":0},"closing":{"granted":720,"used":600,"expired":0,"remaining":120,"extra":120},"work":[{"entry":{"id":2,"report":{"day":"2026-01-10","consultant":"Ada","grade":"standard","worked":710,"note":""}},"charge":{"draws":[{"grant":{"source":{"monthly":"2026-01"},"minutes":360,"from":"2026-01-01","through":"2026-01-31"},"minutes":360},{"grant":{"source":{"rollover":"2026-01"},"minutes":240,"from":"2026-01-01","through":"2026-02-28"},"minutes":240}],"extra":120}}],"late":[],"withdrawn":[],"carried":[{"grant":{"source":{"block":[1,"Audit"]},"minutes":120,"from":"2026-01-15","through":"2026-02-15"},"left":120}],"month_cost":240.00,"correction_cost":0.00},"on":"2026-02-01","client":"Acme","currency":"usd"},{"statement":{"month":"2026-02","terms":{"monthly":300,"rollover":60,"rollover_months":1,"rounding":"up","step":30,"minimum":0,"senior_percent":150,"extra_rate":180.00},"opening":{"granted":720,"used":600,"expired":0,"remaining":120,"extra":120},"corrected":{"granted":720,"used":660,"expired":0,"remaining":60,"extra":120},"closing":{"granted":1020,"used":960,"expired":60,"remaining":0,"extra":225},"work":[{"entry":{"id":3,"report":{"day":"2026-02-20","consultant":"Ada","grade":"senior","worked":250,"note":""}},"charge":{"draws":[{"grant":{"source":{"monthly":"2026-02"},"minutes":240,"from":"2026-02-01","through":"2026-02-28"},"minutes":240},{"grant":{"source":{"rollover":"2026-02"},"minutes":60,"from":"2026-02-01","through":"2026-03-31"},"minutes":60}],"extra":105}}],"late":[{"entry":{"id":4,"report":{"day":"2026-01-20","consultant":"Ada","grade":"standard","worked":50,"note":""}},"charge":{"draws":[{"grant":{"source":{"block":[1,"Audit"]},"minutes":120,"from":"2026-01-15","through":"2026-02-15"},"minutes":60}],"extra":0}}],"withdrawn":[],"carried":[],"month_cost":315.00,"correction_cost":0.00},"on":"2026-03-01","client":"Acme","currency":"usd"}],"next_id":7}
