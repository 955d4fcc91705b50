// The command line. The comments on its fields and cases are its help.
import cli
import ./doodles
import ./jumps { Motion }
import ./paper { Design, Kinds, Paper }
import ./pen { Pen, Percent }
import ./torus { Side, Spot, Stroke, Torus }

// Prints dot paper, and finds a toy pen on it from the few dots that the pen sees.
pub data Options {
  kinds: Kinds = paper.standard.kinds,  // how many kinds of dot there are
  window: Extent = standard_window,     // how many dots the pen sees
  command: Command?,
}

pub type Command =
  | demo(Doodling, Judging, Canvas)               // show how it all works (the default)
  | paper(Patch)                                  // print some or all of the paper
  | pen(Doodling, Answer)                         // print what the pen sees along a doodle
  | locate(file: cli.FileOrDash?, Judging)        // print where each glimpse came from
  | draw(file: cli.FileOrDash?, Judging, Canvas)  // redraw a doodle from its glimpses

pub data Patch {
  at: Spot = Spot { x: 0, y: 0 },  // the top left corner
  size: Extent?,                   // how many dots to print, if not a screenful
  whole: Bool,                     // print all of the paper
  digits: Bool,                    // print each dot as a digit
} where not (whole and size is not none), "--whole and --size can't be used together"

pub type Doodle = cat | flower | scribble

pub data Doodling {
  doodle: Doodle = :cat,           // what to draw
  length: Size? = none,            // how many glimpses the scribble has, if not 1500
  at: Spot = Spot { x: 0, y: 0 },  // where to draw it
  misread: Percent = 0.0,          // the percentage of glimpses that have a wrong dot
  unread: Percent? = none,         // the percentage of the others that have an unread dot
  seed: Int = 1,                   // chooses the flower, the scribble and the flawed dots
} where length is none or doodle == :scribble, "--length is only for --doodle scribble"

pub data Answer {
  truth: Bool,  // print where the pen really is, and not what it sees
}

pub data Judging {
  max_step: Side = 3,  // the most dots that the pen can move between glimpses
  // accept ? for an unread dot, and mend a flawed glimpse if just one place nearby fits
  mend: Bool = false,
}

pub data Canvas {
  size: Extent = Extent { width: 80, height: 24 },  // the most characters that the picture may take
  join: Bool = false,  // join each point to the one before by a straight line
}

pub Options is cli.Cli { window as "--window WxH", command as "COMMAND" }
Patch is cli.Cli { at as "--at X,Y", size as "--size WxH" }

Doodling is cli.Cli {
  doodle as "--doodle",
  at as "--at X,Y",
  misread as "--misread PERCENT",
  unread as "--unread PERCENT"
}

Canvas is cli.Cli { size as "--size WxH" }

pub fn Options.design(self) -> Design {
  Design { kinds: @kinds, columns: @window.width, rows: @window.height }
}

pub fn Judging.motion(self, sheet: Paper) -> Motion {
  Motion { torus: sheet.torus, max_step: @max_step }
}

pub fn Doodling.pen(self, sheet: Paper) -> Pen { Pen(sheet, @misread, @seed, @unread else 0.0) }

pub fn Doodling.strokes(self, torus: Torus) -> List<Stroke> {
  match @doodle {
    :cat => doodles.cat(torus, @at)
    :flower => doodles.flower(torus, @at, @seed)
    :scribble => doodles.scribble(torus, @at, @seed, @length else 1500)
  }
}

pub data Extent { width: Side, height: Side }

const standard_window = Extent { width: paper.standard.columns, height: paper.standard.rows }

pub Extent is Shown {
  fn text(self) -> Text { "{@width}x{@height}" }
}

pub Extent is FromText {
  misfit = "must be a width and a height from 1 to 65536, as in 3x4"

  fn read(text: Str) -> Extent? {
    (width, some(height)) = text.cut('x') else return none
    Extent { width: try read_side(width), height: try read_side(height) }
  }
}

fn read_side(text: Str) -> Side? { Side.of(try text.parse_digits(10)) }

pub fn Extent.cropped(self, limit: Extent) -> Extent {
  Extent { width: min(@width, limit.width), height: min(@height, limit.height) }
}
