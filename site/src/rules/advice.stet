// What the mate has to say, which is always the most pressing thing.
import ./grid { cell_at }
import ./sandworks { hopper_capacity }
import ./voyage { Voyage, last_call_seconds }

pub type Tone = calm | good | urgent

pub table Advice  | tone: Tone | words: Str {
  cast_off        | :calm      | "The tide waits for your first move."
  build           | :calm      | "Heap sand inside the yellow floats until it's pale and dry."
  hopper_full     | :calm      | "The hopper is full and you're sitting deep. Keep off the red hatching."
  pump_stopped    | :calm      | "The hopper is empty. Start the pump to dig more."
  no_sand         | :calm      | "There's only rock here. Move on to fresh sand."
  undermining     | :urgent    | "You're digging inside your own outline! Move off, or stop the pump."
  aground_loaded  | :urgent    | "Aground! Spray to lighten the boat and shove it off."
  aground_on_sand | :urgent    | "Aground! Back off, or pump the sand from under the keel and spray it away."
  aground_on_rock | :urgent    | "Aground on rock, which can't be dug. Back off if you can."
  head_back_out   | :urgent    | "Not enough island yet. Head back out, and fill at least 60%."
  walled_in       | :urgent    | "You're walled in! Dig a channel, or you won't get home."
  lighten         | :urgent    | "You're too deep to get home. Dump your load, or spray astern."
  island_done     | :good      | "That's a fine island. Run for the harbor!"
  last_call       | :urgent    | "The tide is nearly out. Run for the harbor!"
  home            | :good      | "Safe in harbor."
  tide_out        | :urgent    | "The tide is out."
}

pub fn advice_for(voyage: Voyage, is_pumping: Bool) -> Advice {
  if voyage.ending is some(ending) {
    return if ending == :home { :home } else { :tide_out }
  }

  if voyage.tick == 0 { return :cast_off }
  trouble(voyage) else homeward(voyage) else building(voyage, is_pumping)
}

fn trouble(voyage: Voyage) -> Advice? {
  sounding = voyage.sounding()
  if not sounding.is_aground() {
    if voyage.is_in_harbor() { return :head_back_out }
    return if voyage.passage == :walled_in { :walled_in } else { none }
  }

  if voyage.works.aboard > hopper_capacity / 10 { return :aground_loaded }
  if voyage.works.seabed.sand_at(sounding.cell) > 0 { :aground_on_sand } else { :aground_on_rock }
}

fn homeward(voyage: Voyage) -> Advice? {
  if not voyage.is_time_to_run() { return none }
  if voyage.passage is :if_lighter(_) { return :lighten }
  if voyage.seconds_left() <= last_call_seconds { :last_call } else { :island_done }
}

fn building(voyage: Voyage, is_pumping: Bool) -> Advice {
  is_digging = voyage.dredger.intake > 0
  if is_digging and voyage.site.plot.has(cell_at(voyage.position())) { return :undermining }
  if voyage.works.aboard == hopper_capacity { return :hopper_full }
  if not is_pumping and voyage.works.aboard == 0 { return :pump_stopped }
  if is_pumping and not voyage.dredger.has_sand_in_reach(voyage.works) { :no_sand } else { :build }
}
