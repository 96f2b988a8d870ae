// What the commands share in reporting to the author.
import printf
import ./printer

// How a run ended. When households differ, the one that's furthest down counts.
pub table Ending | exit_code: u8 {
  done           | 0
  unfinished     | 3
  needs_author   | 1
  bad_setting    | 2
}

pub fn ending_after(trouble: printer.Trouble) -> Ending {
  if trouble.is_refusal { :needs_author } else { :unfinished }
}

pub fn announce(household: Str, news: Str) {
  Console.print("{household}: {printf.replace_control_chars(news)}")
}

// Printed copies can't be taken back, so memoir.json has to go on asking for them.
pub fn advice_to_keep(printed: Int) -> Text {
  "Keep that household, with \"copies\" set to {printed}, the number printed"
}
