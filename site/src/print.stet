// A developed photograph. Its size on the screen is for the caller's style sheet to set.
import ./canvas { KeptCanvas }
import ./film { Pixels }
import ./lens
import ./painting { Picture }

pub view Print(id: HtmlName, pixels: Pixels?, side: Size = lens.size, ...canvas) {
  <KeptCanvas id={id} side={side} picture={pixels.map(print => Picture.print(print))} .../>
}
