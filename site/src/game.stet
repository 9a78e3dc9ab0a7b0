// The rules of one game. This file says what a game is and how it starts, and each of its parts has
// one subject. The hidden cloud is private to them, and until it's unveiled, all that gets out is a
// picture and a meter reading for each photograph.
import json { Json }
import ./cloud { Cloud }
import ./film { Pixels, Stops }
import ./lens { Negative, WideNegative }
import ./meter { Glow }
import ./note { Note }
import ./patch { Patch, SunHeight }
import ./sky { Sky }

part game/photographs, game/mirrors, game/prints, game/notes, game/hints, game/ending
part game/secret, game/saving

pub type Game {
  hidden: Cloud,
  pub readonly test_cloud: Cloud,
  pub readonly photos: List<Photo> = [],
  pub readonly is_unveiled: Bool = false,
  // How many photographs had been taken when each hint was asked for.
  pub readonly hints: List<Int> = [],
  // Oldest first.
  pub readonly notes: List<Note> = [],
  // How many games came before. A tab that has missed some saves can tell two games apart by this.
  earlier_games: Int = 0,
}
  claim @photos.size <= exposures
  // The sun never goes back down, and no piece of sky is photographed twice at one height of it.
  // allow(slow-guard): there are at most six photographs.
  claim every later in 0..@photos.size {
    every earlier in 0..later {
      (a, b) = (@photos[earlier], @photos[later])
      a.sun < b.sun or (a.sun == b.sun and not a.patch.is_same_sky(b.patch))
    }
  }
  // The meter never misleads. The right answer agrees with every reading.
  claim every photo in @photos { photo.fits(@hidden) }
  // A kind has at most one note each way.
  // allow(slow-guard): there are at most six notes.
  claim every later in 0..@notes.size {
    every earlier in 0..later {
      @notes[earlier].kind != @notes[later].kind or @notes[earlier].way != @notes[later].way
    }
  }
  // No move, even one that's added later, swaps the hidden cloud or gives an exposure back.
  claim every method { @hidden == old @hidden and @photos.starts_with(old @photos) }
  // No move can be mistaken for a new game.
  claim every method { @goes_on_from(old self) }
  // Once the sky is unveiled, nothing changes.
  claim every method {
    if old @is_unveiled { identical(self, old self) }
  }

pub fn Game.new(hidden: Cloud) -> Game {
  claim result.hidden == hidden and result.photos.is_empty() and result.hints.is_empty()
  claim result.notes.is_empty() and not result.is_unveiled

  Game { hidden, test_cloud: Cloud { plates: 3, columns: 3, tumbling: 4 } }
}

// Starts a game. There's one draw, with one ticket for each cloud, so they're all as likely.
pub fn Game.drawn() -> Game {
  claim Random.below.calls.size == 1
  claim before Random.below(tickets) { tickets == cloud.all_clouds().size }
  claim every Random.below(_) returned ticket { result == Game(cloud.all_clouds()[ticket]) }

  clouds = cloud.all_clouds()
  Game(clouds[Random.below(clouds.size)])
}

// Nobody can change their answer once they've seen the right one.
pub fn Game.mix(edit self, cloud: Cloud) {
  claim @test_cloud == if old @is_unveiled { old @test_cloud } else { cloud }
  claim identical(self, Game { ..old self, test_cloud: @test_cloud })

  if not @is_unveiled { @test_cloud = cloud }
}
