// The reasons that the board gives for what it does by itself. A caller gives its own for a pin, a
// dimming or a trial.
import ./features { Features }

// `switches` are those after the change.
pub fn lacks_needs(needs: [Text], switches: Map<Text, Bool>) -> Text {
  "it can't be on without {needs.filter(need => switches.get(need) == false).join(" and ")}"
}

pub fn with_new_wait(reason: Str, wait: Duration) -> Text { "{reason}; its wait is now {wait}" }

// ## Pins

pub const pin_ran_out = "its pin has run out"
pub const untried_off = "its pin has run out, and it hasn't passed a trial"

pub fn untried_kept(is_required: Bool) -> Str {
  if is_required {
    "it hasn't passed a trial, but the table now requires it, or something that needs it"
  } else {
    "it hasn't passed a trial, but can't go off yet, since a pinned or required feature needs it"
  }
}

pub fn pin_lost(cause: Str) -> Text { "its new pin is lost, since {cause}" }

// ## Edits

pub const joined = "it's new in the table"
pub const left = "it has left the table"
pub const returned_off = "it's back in the table, and was off or on trial when it left"
pub const trial_off = "its trial is called off, since the table has changed"

pub const trial_kept =
  "its trial is called off, since the table now requires it, or something that needs it"

pub fn required(table: Features, name: Str) -> Str {
  if table.get(name) is some(feature) and feature.is_required {
    "the table now requires it"
  } else {
    "a required feature now needs it"
  }
}

pub fn required_meanwhile(table: Features, name: Str) -> Text {
  "{required(table, name)}, though the rest of the edit has to wait"
}
