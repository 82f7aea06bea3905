// The keyboard's shortcuts.
import widgets/shortcuts { Command }
import ./lookback/state as lookback
import ./session

pub type Shortcut = siren | pause | let_go

pub live commands = [
  Command { id: Shortcut.siren, label: "Siren", keys: "s" },
  Command { id: Shortcut.pause, label: "Pause or play", keys: "p" },
  Command { id: Shortcut.let_go, label: "Back to the whole match", keys: "escape" },
]

var listener = shortcuts.Listener()

pub fn press(event: KeyEvent) {
  // A dialog keeps its keys to itself, but not once the control that had the focus has gone.
  if lookback.is_open { return }

  // The list of players counts as a text field, and is the only one. It's searched by shirt number,
  // so it can spare these letters.
  shortcut = @listener.press(KeyEvent { ..event, in_text_field: false }, @commands) else return

  // The listener hears a held key's repeats too, so that the browser doesn't act on them.
  if event.repeat { return }
  match shortcut {
    :siren => session.sound_siren()
    :pause => session.toggle_pause()
    :let_go => session.choose(none)
  }
}
