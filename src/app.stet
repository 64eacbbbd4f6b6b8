// Which screen is up, and how one leads to the next.
import ./operator

pub data App { typed_name: Text = "", on_duty: Text? = none }

pub fn App.sign_in(edit self) { @on_duty = operator.tidy_name(@typed_name) }
