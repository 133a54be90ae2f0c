// Makes mats at random, at 600 and 1200 dpi, and checks that each PNG is the one that the plain
// version makes by tracing every sight line onto one whole sheet. It's a script because a mat
// like this has too many lines for a test.
//
// It takes the first seed and how many to try, and hatches an eighth as many paintings too.
// slow/more_mats.sh tries more.
import parallel
import random
import /src/drawing
import /src/guides { Guides }
import /src/hatching
import /src/mat { Design }
import /src/patches { Tally }
import /src/picture { Picture }
import /src/png
import /src/sheet { Sheet }
import /src/svg/unpainted
import ./generate
import ./images { file_of }
import ./plain_inking
import ./plain_picture { Fitted }

fn plain_mat(picture: Picture, fitted: Fitted, design: Design) -> (png.Image, Tally) {
  view = design.view(picture)
  var sheet = Sheet.blank(view.grid)
  tally = plain_inking.ink(edit sheet, plain_picture.Picture.of(fitted), view)
  Guides(design.mirror, design.eye, design.paper, view.grid).draw(edit sheet)
  (png.Image.join(view.grid, [png.compress(sheet)]), tally)
}

type Outcome = refused | same | different

// `fitted` is the plain version of the picture.
fn compare(picture: Picture, fitted: Fitted, design: Design) -> Outcome {
  (image, plain) = plain_mat(picture, fitted, design) catch mat.Refusal(_) { return :refused }
  made = mat.make(picture, design) catch mat.Refusal(_) {
    return if plain.lost_area >= plain.ink_area { :refused } else { :different }
  }

  is_same = file_of(made.image) == file_of(image)
    and made.tally.ink_area.is_near(plain.ink_area, plain.ink_area * 1e-6)
    and made.tally.lost_area.is_near(plain.lost_area, plain.lost_area * 1e-9)
  if is_same { :same } else { :different }
}

fn case_of(seed: Int) -> (Text, Design) {
  var rng = random.new(seed)
  design = generate.design(edit rng, if seed % 2 == 0 { 600 } else { 1200 }, 450.0)
  (generate.drawing(edit rng), design)
}

// Many random measurements are refused, so it tries others until a mat is made.
fn is_painting_same(seed: Int) -> Bool {
  var rng = random.new(seed)
  for _ in 0..30 {
    hatched = hatching.hatch(unpainted.trim(generate.coats(edit rng))) else continue
    fitted = Fitted.in_box(hatched.drawing, hatched.box)
    outcome = compare(hatched.into_picture(), fitted, generate.design(edit rng, 600, 450.0))
    if outcome is not :refused { return outcome is :same }
  }

  false
}

fn main() -> u8 {
  numbers = Env.args().filter_map(argument => argument.to_int())
  (first, count) = (numbers.get(0) else 0, numbers.get(1) else 16)
  outcomes = parallel.filled_by(count, i => {
    (source, design) = case_of(first + i)
    drawn = drawing.parse(source)
    compare(Picture(drawn), Fitted.around_ink(drawn), design)
  })

  for i, outcome in outcomes {
    if outcome is :different {
      Console.print("Seed {first + i} differs: {case_of(first + i)}")
    }
  }

  same = outcomes.count(outcome => outcome is :same)
  Console.print("Of {count} tries, {same} made the plain version's mat.")

  painted = parallel.filled_by(count / 8, i => is_painting_same(first + i))
  for i, is_same in painted {
    if not is_same { Console.print("The painting of seed {first + i} differs.") }
  }

  if outcomes.has(:different) or same < count / 2 or painted.has(false) { 1 } else { 0 }
}
