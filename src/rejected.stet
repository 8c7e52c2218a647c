// The failure for a line that can't be understood or carried out, at the prompt or in a file.
import printf

// The reason is in a student's words.
pub data Rejected { reason: Text }

// The reason may quote what was typed, so this makes it safe to print.
pub fn Rejected.message(self) -> Text { "{printf.replace_control_chars(@reason)}." }
