// What a prospect's, a campaign's and a person's name all have to pass.
import calls
import ./state { Name, is_visible }

// Refuses a name as `Name` does an empty one, unless it's the one that's saved already.
pub fn check_visible(name: Name, was: Name? = none) {
  if was != name and not is_visible(name) {
    fail calls.invalid("Enter a name of up to 100 characters.", field: "name")
  }
}
