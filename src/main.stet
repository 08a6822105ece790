import cli
import io
import system
import ./backlit_view { Backlit }
import ./crease_view
import ./design { Design, Refusal, Repeats, caution }
import ./pattern { Pattern }
import ./sheet { Shape }
import ./tiling { Tiling }
import ./twist { Shrink, Turn }

// Designs twist fold tessellations, and shows how they look against a window.
type Command =
  | fold(tiling: Tiling, Options)  // write a tiling's crease pattern and its backlit view

data Options {
  shrink: Shrink = 40.0,  // how much of its width each tile loses
  twist: Turn = 30.0,     // how far each tile turns, counterclockwise
  repeats: Repeats = 5,   // how many times the tiling repeats across the sheet
  sheet: Shape?,          // the paper's shape, if not the one that suits the tiling
  out: cli.File,          // the folder for the pictures
}

Command is cli.Cli

Options is cli.Cli {
  shrink as "-s --shrink PERCENT",
  twist as "-t --twist DEGREES",
  repeats as "-r --repeats",
  sheet as "--sheet",
  out as "-o --out FOLDER"
}

fn fold(design: Design, folder: Path) {
  pattern = design.pattern()
  creases = crease_view.draw(design.title(), pattern)
  backlit = Backlit(pattern)
  view = backlit.draw(design.title())

  io.make_folders(folder)
  io.save("{folder}/creases.svg", creases)
  io.save("{folder}/backlit.svg", view)

  Console.print(design.title())
  Console.print("creases.svg: {crease_counts(pattern)}, on a sheet {sheet.width} mm wide")
  Console.print("backlit.svg: {folded_size(backlit)}")
  Console.print(caution)
}

fn crease_counts(pattern: Pattern) -> Text {
  mountains = pattern.creases.count(crease => crease.direction == :mountain)
  valleys = pattern.creases.size - mountains
  "{mountains.with_noun("mountain", "mountains")} and {valleys.with_noun("valley", "valleys")}"
}

fn folded_size(backlit: Backlit) -> Text {
  extent = backlit.bounds.extent()
  most = backlit.counts.last() else panic("folded paper has a layer")
  "folds to {extent.x.to_fixed(0)} by {extent.y.to_fixed(0)} mm, up to {most.with_noun("layer", "layers")} thick"
}

fn explain(refusal: Refusal) -> Text {
  match refusal {
    :creases_cross => "this twist makes creases cross"
    :creases_merge => "some creases would be less than {design.least_gap} mm apart"
    :no_directions => "no mountains and valleys pass the local folding tests at this twist"
  }
}

fn main() -> u8 {
  :fold(tiling, options) = cli.read<Command>("twistfold") catch e { return cli.report(e) }
  design = Design {
    tiling,
    shrink: options.shrink,
    turn: options.twist,
    repeats: options.repeats,
    shape: options.sheet else tiling.sheet,
  }

  fold(design, options.out.path()) catch e {
    return match e {
      Refusal(refusal) => io.report(1, "twistfold: {system.unquoted_line(explain(refusal))}")
      io.Error(problem) => io.report(3, "twistfold: {problem}")
    }
  }

  0
}
