// Decides what's heard, and remembers whether the player wants to hear it.
import storage
import ./game
import ./speaker { Speaker, open_speaker }

live muting = storage.slot("is_muted", false)
pub live is_muted = @muting.value

// The pilot behind the title is silent.
live is_audible = game.screen == :playing and not game.is_waiting and not @is_muted

var speaker: Speaker? = none

pub fn toggle() { @muting.set(not @is_muted) }

task follow_the_boat {
  restart on game.screen, @is_audible, game.voyage.ending

  // This runs straight after the click that starts a job, which is when a browser allows sound.
  if game.screen == :playing and @speaker is none { @speaker = open_speaker() }
  output = @speaker else return
  output.hush()
  while @is_audible and game.voyage.ending is none {
    output.follow(game.voyage)
    _ = await Window.next_frame()
  }
}

task call_the_boat_home {
  run while game.screen is :playing | :paused and game.voyage.is_time_to_run()

  if @is_audible { @speaker?.sound_horn() }
}

task celebrate {
  run while game.screen == :result

  if not @is_muted { @speaker?.ring_stars(game.voyage.stars()) }
}
