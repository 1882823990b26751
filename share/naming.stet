// The names of weapons and creatures. A *stray* is a difference that players can't see: an extra
// space, another kind of space, an invisible character, or an accent that's typed another way.
import unicode

pub const longest_name = 40

// A form shows the message that follows the `where`, which can't use a constant.
pub type Name = Text
  where not it.is_blank() and it.char_count() <= longest_name,
    "Enter a name of up to 40 characters."

// ## Comparing two names

// Two names clash if they have the same key, which leaves out case and strays. It counts U+2800 and
// U+FFFC, so that two names which are already saved don't come to clash.
pub fn clash_key(name: Str) -> Text { unicode.name_key(visible_words(name)) }

// A new name is a rename only if it has another key. This one keeps case, and leaves out strays.
// Unicode doesn't list the Braille blank or the stand-in for a pasted object as invisible, but they
// draw nothing.
pub fn rename_key(name: Str) -> Text {
  unicode.nfc(visible_words(name.replace("\u{2800}", " ").replace("\u{fffc}", "")))
}

// Whether two names differ only by strays, so that going from one to the other is no rename.
pub fn look_alike(one: Str, other: Str) -> Bool { rename_key(one) == rename_key(other) }

// A page leaves out invisible characters, and draws any run of spaces as one.
fn visible_words(name: Str) -> Text {
  var visible = ""
  for char in name.chars {
    if not unicode.is_default_ignorable(char) { visible.push_char(char) }
  }

  unicode.words(visible).join(" ")
}

// ## A name that's typed

// What a form's field starts with: the name as players read it, on one line and with single spaces.
// It keeps invisible characters, which can join letters or make one emoji of two.
pub fn form_text(name: Str) -> Text { name.words().list().join(" ") }

// Says why players couldn't read a name, or returns none if they could. This isn't in Name's
// `where`, since a name that's already saved has to stay as it is.
pub fn why_unreadable(name: Str) -> Text? {
  if rename_key(name).is_empty() { return "Enter a name that players can see." }
  for char in name.chars {
    if char is '\u{202a}'..='\u{202e}' | '\u{2066}'..='\u{2069}' {
      return "Retype this name. It has a hidden character that changes its direction."
    }
  }

  none
}

pub data BadName { message: Text }

// The name that a designer meant by `typed`, for an entry that has the name `drafted` in the draft
// and `released` in the live game. Length comes last, so that a stray can't make a name too long.
pub fn meant(typed: Str, drafted: Name?, released: Name?) -> Name {
  // A form shows the draft's name with its own spacing, so other spacing is no change to it.
  name: Str = match drafted {
    some(saved) if form_text(typed) == form_text(saved) => saved
    else => typed
  }

  is_saved_already = name == drafted or name == released
  if not is_saved_already and why_unreadable(name) is some(message) { fail BadName { message } }

  // Nobody means a stray as a rename.
  if released is some(live_name) and look_alike(name, live_name) { return live_name }
  Name.of(name) else fail BadName { message: "Enter a name of up to {longest_name} characters." }
}
