import router

// Await this in a task that runs while something is typed and not yet saved.
pub fn guard_entry() {
  await router.ask_before_leaving("Leave without saving what you typed?")
}
