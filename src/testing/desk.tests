// Runs the view with no terminal, to type into it and read the screen back.
import random
import extra/term_ui as ui
import extra/tui
import ../app { App }
import ../plan { Plan }
import ../view
import ./app_steps { row_of }
import ./keys { clear, down, escape, home, tab }
import ./samples { id_of, northfield }

pub data Desk { app: App, session: ui.Session }

pub fn Desk.on(plan: Plan, size: (Int, Int) = (80, 40)) -> Desk {
  Desk { app: App.new(plan), session: ui.Session.new(size) }
}

// Opens the Northfield example.
pub fn Desk.new(size: (Int, Int) = (80, 40)) -> Desk { Desk.on(northfield(), size) }

pub fn Desk.frame(edit self) -> tui.Frame {
  @session.render((edit provider) => with ui.View = edit provider { _ = view.show(edit @app) })
}

// Types the keys, and returns the screen with each run of spaces as one.
pub fn Desk.press(edit self, keys: Str) -> Text {
  _ = @frame()
  @session.send_keys(keys, uses_alt: false)
  @frame().text().lines().map(line => line.words().list().join(" ")).join("\n")
}

pub fn Desk.select(edit self, name: Str) { _ = @press(home + down.repeat(row_of(@app, name))) }

pub fn Desk.selected_name(self) -> Text { @app.shown_outcome().name(@app.selected()) }

pub fn Desk.award(self, name: Str) -> Int { @app.outcome.award(id_of(@app.outcome.plan, name)) }

// Opens the Northfield example at 80 by 24, and selects a unit.
pub fn small_desk_on(name: Str) -> Desk {
  var desk = Desk.new((80, 24))
  desk.select(name)
  desk
}

pub fn screen_after(keys: Str, size: (Int, Int) = (80, 40)) -> Text {
  var desk = Desk.new(size)
  desk.press(keys)
}

// What's in the panel, without its border, as one line.
pub fn panel_text(screen: Str) -> Text {
  (_, some(panel)) = screen.cut_text("╭") else panic("there's a panel")
  var text = Text(panel)
  for mark in ["│", "─", "╮", "┃"] { text = text.replace(mark, " ") }
  text.words().list().join(" ")
}

// One of the things that she might type. Many are refused, and some are left half done.
pub fn pick_keys(edit rng: random.Rng) -> Text {
  figure = ["", "0", "1", "3", "40", "5000", "1.5"][rng.below(7)]
  match rng.below(14) {
    0 | 1 => home + down.repeat(rng.below(30))
    2 => "m{down.repeat(rng.below(3))}"
    3 => "e{down.repeat(rng.below(4))}{clear}{figure}"
    4 => "ap{rng.below(12)}{tab}2{tab}70{tab}{figure}"
    5 => "x"
    6 => "u"
    7 => "n"
    8 => "w"
    9 => escape
    10 | 11 => "r{clear}{["p", "l", "f"][rng.below(3)]}{rng.below(12)}"
    else => "\r"
  }
}
