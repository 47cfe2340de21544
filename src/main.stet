// The command line. It exits with 1 if the design is refused, 2 for a mistake in the options, and 3
// if the output can't be written.
import cli
import io
import system
import ./cut { Hank }
import ./design { Wish }
import ./fit { Length, Measurements, Plies }
import ./knot { Bights, Knot, Leads }
import ./picture
import ./refusal
import ./sheet

type PliesWanted = exactly(Plies) | most

PliesWanted is Shown {
  fn text(self) -> Text {
    match self {
      :exactly(plies) => "{plies}"
      :most => "most"
    }
  }
}

PliesWanted is FromText {
  misfit = "must be 1 to 5, or most"

  fn read(text: Str) -> PliesWanted? {
    if text == "most" { :most } else { :exactly(try Plies.of(try text.to_int())) }
  }
}

// Designs a Turk's head to fit a handle, and prints how to tie it.
data Options {
  diameter: Length,                  // the handle's diameter
  width: Length,                     // the band's width, along the handle
  cord: Length,                      // the cord's thickness
  leads: Leads?,                     // use this many strands across the band
  bights: Bights?,                   // use this many scallops along each edge
  plies: PliesWanted = :exactly(1),  // cords side by side in each strand: 1 to 5, or most
  have: Hank?,                       // the length of cord that you have, in metres
  svg: cli.File?,                    // save a picture of the knot, unrolled
}

Options is cli.Cli {
  diameter as "-d --diameter MM",
  width as "-w --width MM",
  cord as "-c --cord MM",
  plies as "--plies N",
  have as "--have METRES"
}

fn Options.measurements(self, wish: Wish) -> Measurements {
  one_ply = Measurements { diameter: @diameter, width: @width, cord: @cord }
  plies: Plies = match @plies {
    :exactly(count) => count
    :most => design.most_plies(one_ply, wish) else 1  // If none fit, it's refused as one ply is.
  }

  Measurements { ..one_ply, plies }
}

fn write_design(sizes: Measurements, knot: Knot, svg: Path?) {
  if svg is some(path) {
    io.save_or_print(path, add => add(picture.draw(sizes, knot)))
  }

  io.with_stdout(add => sheet.write(sizes, knot, line => add("{line}\n")))
}

// The knot is chosen for the measurements, counts and length of cord that the sailor gave.
claim before design.choose(sizes, wish) {
  any cli.read<Options>(_) returned options {
    (sizes.diameter, sizes.width, sizes.cord) == (options.diameter, options.width, options.cord)
      and (wish.leads, wish.bights, wish.have) == (options.leads, options.bights, options.have)
  }
}

// It has the plies that he asked for.
claim before design.choose(sizes, wish) {
  any cli.read<Options>(_) returned options {
    match options.plies {
      :exactly(count) => sizes.plies == count
      :most => sizes.plies == (design.most_plies(sizes, wish) else 1)
    }
  }
}

// The picture and the sheet are both given that one knot.
claim before design.choose(_, _) { not design.choose called }
claim before picture.draw(sizes, knot) { design.choose(sizes) returned knot }
claim before sheet.write(sizes, knot, _) { design.choose(sizes) returned knot }

// He never gets the sheet for a knot that takes more cord than he said he has.
claim before sheet.write(sizes, knot, _) {
  any cli.read<Options>(_) returned options {
    if options.have is some(have) {
      cut.is_enough(have, cut.metres(sizes, knot.leads, knot.bights))
    }
  }
}

// If the design is refused, nothing is saved.
claim before io.save_or_print(_, _) { design.choose returned _ }
claim never uses files except [io.save_or_print]

// If the sailor asked for a picture, no instructions are printed until it's saved.
claim before sheet.write(_, _, _) {
  any cli.read<Options>(_) returned options { options.svg is none or io.save_or_print returned _ }
}

fn main() -> u8 {
  options = cli.read<Options>("collar") catch e { return cli.report(e) }
  wish = Wish { leads: options.leads, bights: options.bights, have: options.have }
  sizes = options.measurements(wish)
  knot = design.choose(sizes, wish) catch reason {
    return io.report(1, "collar: {system.unquoted_line(refusal.explain(reason, sizes, wish))}")
  }

  write_design(sizes, knot, options.svg?.path()) catch e { return io.report(3, "collar: {e}") }

  0
}
