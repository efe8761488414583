// The check that keeps a shift form from putting back a volunteer who has just left. The page makes
// it too, since a draft that has been overtaken would be stopped there in other words.
import calls

pub const gone_code = "gone_off_duty"

// `known` is their absence when the form was opened, or when it last said that they had left.
pub fn check_known(name: Str, absence: Int?, known: Int?) {
  if absence is not none and absence != known {
    fail calls.invalid("{name} has gone off duty.").with_code(gone_code)
  }
}
