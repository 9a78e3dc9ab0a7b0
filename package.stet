stet 56 sha384:658c0ceddce032c2ec93ad0d6c2df790ca35b82e3f3ce2910de0543e517042ed50e513aa28f6096ac7d51be6bb79e9c1

// The sites that the page may load from or send to. It checks each address against this as it runs (stet doc NEEDS, Pages).
limits site
  may connect to self
  // The page can't pick the hidden cloud. It has to take the one that Game.drawn gives it.
  only site/src/game may use site/src/game.Game.new
  // No view can peek by playing on with a copy of the game, or by reading the one that's saved.
  only site/src/watch, site/src/game may use site/src/game.Game.photograph
  only site/src/watch may use site/src/game.Game.unveil, Storage
  // Nor can one dig the cloud out of a game's JSON, or put one there.
  only site/src/watch may use json.encode, json.encode_to, json.encode_raw, json.any_encode
  only site/src/watch may use json.encode_deep, json.encode_deep_to, json.as_text
  only site/src/watch may use json.fill, json.fill_raw, json.Writer.put
  only site/src/watch may use json.decode, json.try_decode, json.decode_strict, json.decode_saved
  only site/src/watch may use json.Node.decode, json.Node.decode_strict, json.RawJson.decode, json.get
  // A game ends, or is thrown away, only by the ending's own buttons.
  only site/src/ending may use site/src/watch.unveil, site/src/watch.start_again
  // A control can't act on a finger that's scrolling the page.
  only site/src/controls may use site/src/moves.make
  only site/src/moves may use site/src/viewpoint.move_sun, site/src/viewpoint.aim_at
  only site/src/moves may use site/src/watch.mix, site/src/study.expose
  // Nor can a view leave the light table over a move's result, or photograph a sky of its own.
  only site/src/moves may use site/src/watch.photograph, site/src/watch.ask_for_hint
  only site/src/moves may use site/src/viewpoint.look_back, site/src/viewpoint.show
  only site/src/moves may use site/src/viewpoint.start_afresh
  // Whatever is painted is kept, to be painted again if the browser loses it.
  only site/src/canvas may use site/src/painting.paint
  only site/src/painting may use Canvas

ui site/
