// Keeps a negative and a pair of prints for each photograph. It has neither until its sky has been
// traced.
import ./game { Photo }
import ./lens { Negative }
import ./skies
import ./watch

// Cutting a negative is slow, so these steps keep it from happening whenever the test cloud
// changes.
live photos = watch.game.photos
pub live negatives = @photos.map(negative_of)
pub live prints = @negatives.map(negative => watch.game.prints((try negative).value))

fn negative_of(photo: Photo) -> Frozen<Negative>? {
  sky = try skies.at(photo.sun)
  Frozen.of(Negative(sky.value, photo.patch))
}
