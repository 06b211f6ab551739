// What each key does to the exercise.
import extra/tui { Key, Mods }
import ./app { Action }
import ./record { sample_count }

const stride = 8

pub data Binding { keys: List<Key>, mods: Mods = :plain, action: Action }

pub const bindings = [
  Binding { keys: [:down, :tab, :char('j')], action: :next_station },
  Binding { keys: [:up, :char('k')], action: :previous_station },
  Binding { keys: [:char('1')], action: :select(0) },
  Binding { keys: [:char('2')], action: :select(1) },
  Binding { keys: [:char('3')], action: :select(2) },
  Binding { keys: [:char('4')], action: :select(3) },
  Binding { keys: [:char('5')], action: :select(4) },
  Binding { keys: [:left, :char('h')], action: :slide(-1) },
  Binding { keys: [:right, :char('l')], action: :slide(1) },
  Binding { keys: [:page_up, :char('H')], action: :slide(-stride) },
  Binding { keys: [:page_down, :char('L')], action: :slide(stride) },
  Binding { keys: [:left], mods: :shift, action: :slide(-stride) },
  Binding { keys: [:right], mods: :shift, action: :slide(stride) },
  Binding { keys: [:home], action: :move_to(0) },
  Binding { keys: [:end], action: :move_to(sample_count - 1) },
  Binding { keys: [:char('+'), :char('=')], action: :zoom(:closer) },
  Binding { keys: [:char('-')], action: :zoom(:farther) },
  Binding { keys: [:char('0')], action: :zoom(:whole_record) },
  Binding { keys: [:char('p'), :char('P')], action: :mark(:p) },
  Binding { keys: [:char('s'), :char('S')], action: :mark(:s) },
  Binding { keys: [:char('x'), :backspace, :delete], action: :erase },
  Binding { keys: [:char('g')], action: :step_grade },
  Binding { keys: [:char('a')], action: :toggle_aside },
  Binding { keys: [:char('A')], action: :toggle_station },
  Binding { keys: [:char('r')], action: :toggle_answer },
  Binding { keys: [:char('c')], action: :toggle_circles },
]
