// The looks that the screen's text can have.
import extra/term_ui as ui
import extra/tui { Style }

pub const bold = Style { bold: true }
pub const muted = Style { dim: true }
pub const warning = Style { color: :yellow }
pub const alarm = Style { color: :red, bold: true }

// Reverse video across a whole row would turn its bar inside out, so the lists only reverse a name.
pub const theme = ui.Theme { selection: bold, inactive_selection: Style {} }
