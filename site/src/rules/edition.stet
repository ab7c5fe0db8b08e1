// A wash keeps the rules that it was started under, so that a signed record never changes.
//
// To change a rule, add an edition at the end of `Edition`, a row to `Rule` and an arm to
// `predates`. Then ask `edition.has` wherever the rule applies. New batches take the last edition.

// These are in order of age, and are saved by name.
pub type Edition = first | second | third | fourth | fifth

pub const newest_edition = Edition.all[Edition.all.size - 1]

// Each rule that some saved batches don't have, and the edition that brought it.
pub table Rule       | since: Edition {
  // The time that the jeans stand in chemicals is timed.
  timed_stands       | :second
  // Time run over in a bath with a shade check uses up the maximum.
  late_minutes       | :second
  // Only the very last shade check makes a wash off shade. Before, any bath's last check did.
  final_shade        | :second
  // "I filled a different amount".
  other_fills        | :third
  // "I added more".
  top_ups            | :third
  // "Rinse first".
  extra_rinses       | :third
  // A rinse can be too short to count.
  short_rinses       | :third
  // "Change the minutes".
  changed_minutes    | :fourth
  // A real batch's runs share one free minute. Before, each had its own.
  shared_free_minute | :fifth
}

pub fn Edition.has(self, rule: Rule) -> Bool {
  claim result == not predates(self, rule)

  Int(self) >= Int(rule.since)
}

// A wash's claims ask `has` just as its code does, so they'd agree on a slip in the table. This
// says the same from the other side, by naming the editions that were released without each rule.
spec fn predates(edition: Edition, rule: Rule) -> Bool {
  match rule {
    :timed_stands | :late_minutes | :final_shade => edition is :first
    :other_fills | :top_ups | :extra_rinses | :short_rinses => edition is :first | :second
    :changed_minutes => edition is :first | :second | :third
    :shared_free_minute => edition is :first | :second | :third | :fourth
  }
}
