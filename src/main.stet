import cli
import io
import system
import ./advice
import ./backlit_view { Backlit }
import ./crease_view
import ./design { Design, Refusal, Repeats, caution, usual_repeats }
import ./explanation { explain, turns_text }
import ./pattern { Pattern }
import ./sheet { Shape, Width }
import ./tiling { Tiling }
import ./twist { Shrink, Turn }

// A design that's refused leaves the disk as it was.
claim before io.make_folders(_, _) { Design.pattern returned _ }
claim before io.Folder.open_to_edit(_) { Design.pattern returned _ }
claim before io.Folder.lock(_, _, _) { Design.pattern returned _ }
claim before io.remove(_, _) { Design.pattern returned _ }
claim before io.save(_, _, _) { Design.pattern returned _ }

claim never uses files except [
  io.make_folders,
  io.Folder.open_to_edit,
  io.Folder.lock,
  io.remove,
  io.save,
]

// So the claims on `fold` cover every file that the program saves or removes.
claim never uses files except [fold]

// What's folded is the design on the command line.
claim before Design.pattern(design) {
  any cli.read<Command>(_, _, _, _, _) returned command { asks_for(command, design) }
}

// Designs twist fold tessellations, and shows how they look against a window.
type Command =
  | fold(tiling: Tiling, FoldOptions)  // write a tiling's crease pattern and its backlit view
  | list(ListOptions)                  // list the tilings, and the twists that work for each

const usual_shrink = 40.0

data ListOptions {
  shrink: Shrink = usual_shrink,  // how much of its width each tile loses
}

data FoldOptions {
  shrink: Shrink = usual_shrink,     // how much of its width each tile loses
  twist: Turn = 30.0,                // how far each tile turns, counterclockwise
  repeats: Repeats = usual_repeats,  // how many times the tiling repeats across the sheet
  sheet: Shape?,                     // the paper's shape, if not the one that suits the tiling
  width: Width = sheet.usual_width,  // the paper's width, from 50 to 700
  out: cli.File,                     // the folder for the pictures
}

Command is cli.Cli
ListOptions is cli.Cli { shrink as "-s --shrink PERCENT" }

FoldOptions is cli.Cli {
  shrink as "-s --shrink PERCENT",
  twist as "-t --twist DEGREES",
  repeats as "-r --repeats",
  sheet as "--sheet",
  width as "-w --width MM",
  out as "-o --out FOLDER"
}

spec fn asks_for(command: Command, design: Design) -> Bool {
  command is :fold(tiling, options)
    and design.tiling == tiling
    and identical(design.shrink, options.shrink)
    and identical(design.turn, options.twist)
    and design.repeats == options.repeats
    and design.shape == (options.sheet else tiling.sheet)
    and design.width == options.width
}

// A save to such a path is denied if it's a link, which could lead to a file that's worth keeping.
fn file_in(folder: Path, name: Str) -> Path {
  folder.inside(name) else panic("the command line has no empty paths")
}

fn creases_file(folder: Path) -> Path { file_in(folder, "creases.svg") }
fn backlit_file(folder: Path) -> Path { file_in(folder, "backlit.svg") }

// The old view goes first and the new one comes last, so that a run that stops partway can't leave
// a view of one design beside the creases of another.
fn save_pictures(folder: Path, creases: Str, view: Str) {
  io.make_folders(folder)
  _lock = io.Folder.open_to_edit(folder).lock()
  io.remove(backlit_file(folder))
  io.save(creases_file(folder), creases)
  io.save(backlit_file(folder), view)
}

fn fold(design: Design, folder: Path) {
  // Each file holds its own picture of the design's pattern.
  claim before io.save(path, picture, _) {
    design.pattern() returns pattern
      and ((path == creases_file(folder)
          and picture == crease_view.draw(design.title(), pattern, design.width).bytes)
        or (path == backlit_file(folder)
          and picture == Backlit(pattern).draw(design.title()).bytes))
  }

  // It only succeeds once both pictures are saved.
  claim if succeeds {
    io.save(creases_file(folder), _, _) returned _
      and io.save(backlit_file(folder), _, _) returned _
  }

  // Only the old view is ever removed.
  claim before io.remove(path, _) { path == backlit_file(folder) }

  // A summary comes with the warning.
  claim if succeeds { Console.print(caution) called }

  pattern = design.pattern()
  creases = crease_view.draw(design.title(), pattern, design.width)
  backlit = Backlit(pattern)
  view = backlit.draw(design.title())

  save_pictures(folder, creases, view)

  Console.print(design.title())
  Console.print("creases.svg: {crease_counts(pattern)}, on a sheet {design.width} mm wide")
  Console.print("backlit.svg: {folded_size(backlit, design.width)}")
  Console.print(caution)
}

fn crease_counts(pattern: Pattern) -> Text {
  mountains = pattern.creases.count(crease => crease.direction == :mountain)
  valleys = pattern.creases.size - mountains
  "{mountains.with_noun("mountain", "mountains")} and {valleys.with_noun("valley", "valleys")}"
}

fn folded_size(backlit: Backlit, width: Width) -> Text {
  extent = backlit.bounds.extent() * sheet.enlargement(width)
  most = backlit.counts.last() else panic("folded paper has a layer")
  "folds to {extent.x.to_fixed(0)} by {extent.y.to_fixed(0)} mm, up to {most.with_noun("layer", "layers")} thick"
}

fn list(shrink: Shrink) {
  Console.print("{"tiling".pad_end(24)}{"polygons".pad_end(13)}twists at shrink {shrink}%")
  for tiling in Tiling.all {
    listed = advice.listed_turns(tiling, shrink)
    turns = listed.map(range => turns_text(range)) else "none in whole degrees"
    Console.print("{tiling.title().pad_end(24)}{tiling.polygons.pad_end(13)}{turns}")
  }
}

fn run_fold(tiling: Tiling, options: FoldOptions) -> u8 {
  design = Design {
    tiling,
    shrink: options.shrink,
    turn: options.twist,
    repeats: options.repeats,
    shape: options.sheet else tiling.sheet,
    width: options.width,
  }

  fold(design, options.out.path()) catch e {
    return match e {
      Refusal(refusal) =>
        io.report(1, "twistfold: {system.unquoted_line(explain(refusal, design))}")
      io.Error(problem) => io.report(3, "twistfold: {problem}")
    }
  }

  0
}

fn main() -> u8 {
  command = cli.read<Command>("twistfold") catch e { return cli.report(e) }
  match command {
    :fold(tiling, options) => return run_fold(tiling, options)
    :list(options) => list(options.shrink)
  }

  0
}
