// How Postgres plans a depot's statements.
import server/db { Tx }

// Postgres takes a depot that has opened since it last analyzed the tables to have no rows, so it
// would read all of them for each one that it wants. This has it plan for an average depot, until
// the transaction ends, which covers the rules and foreign keys too. Such a plan doesn't know how
// short a report's period is, so compiling it would often take longer than running it.
pub fn plan_for_any_depot(edit tx: Tx) {
  _ = tx.one<Text>("""
    select set_config('plan_cache_mode', 'force_generic_plan', true) || set_config('jit', 'off', true)
    """)
}

// Lets Postgres plan by a statement's values again. That's only safe for one that can't read a
// table over and over, so it mustn't have a join, or a subquery for each row.
pub fn plan_by_values(edit tx: Tx) {
  _ = tx.one<Text>("select set_config('plan_cache_mode', 'auto', true)")
}
