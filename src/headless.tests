// Runs the view for the tests, with no terminal and no saving.
import extra/term_ui as ui
import extra/tui { Event }
import ./app { App }
import ./view

// `screen` is the text that was last drawn.
pub data Game { app: App, session: ui.Session, screen: Text = "" }

pub fn Game.new(size: (Int, Int) = (80, 24), take app: App = App.new(1)) -> Game {
  var game = Game { app, session: ui.Session.new(size) }
  game.render()
  game
}

pub fn Game.press(edit self, keys: Str) {
  @session.send_keys(keys)
  @render()
}

pub fn Game.send(edit self, take event: Event) {
  @session.send_event(event)
  @render()
}

pub fn Game.render(edit self) {
  @screen =
    @session.render((edit provider) => with ui.View = edit provider { view.show(edit @app) }).text()
}

// The text on the screen after the first night is begun and these keys are typed.
pub fn screen_after(keys: Str, size: (Int, Int) = (80, 24)) -> Text {
  var game = Game.new(size)
  game.press("\r{keys}")
  game.screen
}

pub fn screen_of(take app: App) -> Text { Game.new(app: app).screen }
