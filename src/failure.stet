// Why a run ends without its cards. Each case holds the message for the staff.

pub type Failure =
  | no_fit(Text)        // No way was found to fit every meeting.
  | bad_input(Text)     // The day's file or a plan has a mistake.
  | cannot_write(Text)  // The plan can't be saved, or the output is lost.
  | wrong_answer(Text)  // The Python module's answer failed its checks.
