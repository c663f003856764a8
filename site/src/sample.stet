// Loads the made-up clients and their team, and clears them again.
import ./clock
import ./rules/restore { is_sample, sample_prefix }
import ./sample_history
import ./vault { in_turn }

pub live is_loaded = vault.accounts.any((id, _) => is_sample(id))

task greet_first_visit {
  run while not vault.is_loading

  if not vault.has_visited and vault.accounts.is_empty() { load() }
  vault.note_visit()
}

pub fn load() {
  for i, account in sample_history.accounts(clock.today) {
    vault.add("{sample_prefix}{i + 1}", account)
  }

  for i, consultant in sample_history.consultants {
    vault.set_consultant("{sample_prefix}{i + 1}", consultant)
  }
}

pub fn clear() {
  await in_turn([], turn => {
    await vault.with_team(turn, Map(), vault.consultants.keys().filter(is_sample), () => {
      for id in vault.accounts.keys().filter(is_sample) { vault.erase(turn, id) }
    })
  })
}
