// What each key does while the user is browsing.
import extra/tui { Key }
import ./app { Action }

pub table action_for(key: Key, is_shifted: Bool) -> Action? {
  :left      | true => :page(:left)
  :right     | true => :page(:right)
  :up        | true => :page(:up)
  :down      | true => :page(:down)
  :left      | _    => :step(:left)
  :right     | _    => :step(:right)
  :up        | _    => :step(:up)
  :down      | _    => :step(:down)
  :char('h') | _    => :step(:left)
  :char('l') | _    => :step(:right)
  :char('k') | _    => :step(:up)
  :char('j') | _    => :step(:down)
  :char('H') | _    => :page(:left)
  :char('L') | _    => :page(:right)
  :char('K') | _    => :page(:up)
  :char('J') | _    => :page(:down)
  :page_up   | _    => :page(:up)
  :page_down | _    => :page(:down)
  :home      | _    => :edge(:left)
  :end       | _    => :edge(:right)
  :char('0') | _    => :edge(:left)
  :char('$') | _    => :edge(:right)
  :char('g') | _    => :edge(:up)
  :char('G') | _    => :edge(:down)
  :char('+') | _    => :zoom_in
  :char('=') | _    => :zoom_in
  :char('-') | _    => :zoom_out
  :char('d') | _    => :toggle_dimming
  :char('w') | _    => :toggle_wide_names
  :char('x') | _    => :toggle_aside
  :char('X') | _    => :bring_all_back
  _          | _    => none
}
