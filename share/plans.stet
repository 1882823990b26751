// What a designer wants for one weapon or creature, whether it comes from a form or a sheet.
import ./roster { Entry }

pub const longest_reason = 500

// A form shows the message that follows the `where`, which can't use a constant.
pub type Reason = Text where it.char_count() <= longest_reason, "Keep the reason to 500 characters."

pub data Plan { entry: Entry, is_retired: Bool = false, reason: Reason = "" }
