// The command line. The comments on its fields and cases are its help.
import cli
import ./paper { Design, Kinds }
import ./torus { Side, Spot }

// Prints dot paper, and finds a toy pen on it from the few dots that the pen sees.
pub data Options {
  kinds: Kinds = paper.standard.kinds,  // how many kinds of dot there are
  window: Extent = standard_window,     // how many dots the pen sees
  command: Command,
}

pub type Command =
  | paper(Patch)                   // print some or all of the paper
  | locate(file: cli.FileOrDash?)  // print where each glimpse came from

pub data Patch {
  at: Spot = Spot { x: 0, y: 0 },  // the top left corner
  size: Extent?,                   // how many dots to print, if not a screenful
  whole: Bool,                     // print all of the paper
  digits: Bool,                    // print each dot as a digit
} where not (whole and size is not none), "--whole and --size can't be used together"

pub Options is cli.Cli { window as "--window WxH", command as "COMMAND" }
Patch is cli.Cli { at as "--at X,Y", size as "--size WxH" }

pub fn Options.design(self) -> Design {
  Design { kinds: @kinds, columns: @window.width, rows: @window.height }
}

pub data Extent { width: Side, height: Side }

const standard_window = Extent { width: paper.standard.columns, height: paper.standard.rows }

pub Extent is Shown {
  fn text(self) -> Text { "{@width}x{@height}" }
}

pub Extent is FromText {
  misfit = "must be a width and a height from 1 to 65536, as in 3x4"

  fn read(text: Str) -> Extent? {
    (width, some(height)) = text.cut('x') else return none
    Extent { width: try read_side(width), height: try read_side(height) }
  }
}

fn read_side(text: Str) -> Side? { Side.of(try text.parse_digits(10)) }

pub fn Extent.cropped(self, limit: Extent) -> Extent {
  Extent { width: min(@width, limit.width), height: min(@height, limit.height) }
}
