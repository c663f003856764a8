import ./helpers { day, month }

fn outline(grants: [Grant]) -> List<Text> {
  grants.map(grant => "{grant.minutes} from {grant.from} through {grant.through}")
}

test "each month grants its allowance, and part of it lasts longer" {
  contract = Contract {
    start: month("2027-11"),
    first_terms: Terms { monthly: 600, rollover: 120, rollover_months: 2 },
    blocks: [
      Block {
        id: 1,
        label: "Audit",
        minutes: 90,
        from: day("2027-11-20"),
        through: day("2028-01-15"),
      },
    ],
  }

  expect outline(contract.grants(month("2027-12"))) == [
    "480 from 2027-11-01 through 2027-11-30",
    "120 from 2027-11-01 through 2028-01-31",
    "480 from 2027-12-01 through 2027-12-31",
    "120 from 2027-12-01 through 2028-02-29",
    "90 from 2027-11-20 through 2028-01-15",
  ]
  expect contract.grants(month("2027-10")).size == 1
}

test "new terms hold from their month, and replace any that were still to come" {
  var contract = Contract { start: month("2026-01"), first_terms: Terms { monthly: 600 } }
  contract.revise(month("2026-02"), Terms { monthly: 0 })
  contract.revise(month("2026-04"), Terms { monthly: 900 })
  expect contract.grants(month("2026-05")).map(grant => grant.minutes) == [600, 900, 900]
  contract.revise(month("2026-03"), Terms { monthly: 60 })
  expect contract.grants(month("2026-05")).map(grant => grant.minutes) == [600, 60, 60, 60]
}
