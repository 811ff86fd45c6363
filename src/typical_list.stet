// A list of finishes for a village's first apartment, which the counselor then adjusts.
import ./calendar { LeadDays }
import ./category { Category, CategoryName }
import ./option { Color, Description, ExtraCost, Option, OptionName, Texture }

pub fn categories() -> List<Category> {
  [
    listed("Kitchen countertops", [
      finish("Linen laminate", 21, 0, "#e2d9c6", :plain, "Matte, and easy to wipe clean."),
      finish("River granite", 42, 1900, "#6f6a66", :stone, "Takes a hot pan without a mark."),
      finish("Carrara quartz", 56, 2600, "#efeeea", :stone, "Bright, and never needs sealing."),
    ]),
    listed("Living room floor", [
      finish("Maple vinyl plank", 14, 0, "#d9b684", :wood, "Quiet, and smooth under a walker."),
      finish("Honey oak", 35, 1650, "#c08a4a", :wood, "Real wood, with a low-glare finish."),
      finish("Smoked walnut", 63, 2800, "#6b4a34", :wood, "Wide boards, milled to order."),
    ]),
    listed("Bedroom carpet", [
      finish("Oatmeal loop", 14, 0, "#d3c5ab", :fabric, "A low, firm pile that wears well."),
      finish("Harbor twist", 28, 380, "#7d96ab", :fabric, "Softer, and resists stains."),
      finish("Sage wool", 49, 900, "#9aa987", :fabric, "Pure wool, warm under bare feet."),
    ]),
    listed("Wall paint", [
      finish("Warm white", 7, 0, "#f5efe2", :plain, "Goes with any furniture."),
      finish("Buttercream", 10, 180, "#f3e1ac", :plain, "Brightens a room that gets little sun."),
      finish("Morning sky", 10, 180, "#cbdde6", :plain, "A calm, pale blue."),
    ]),
    listed("Shower tile", [
      finish("Classic white", 21, 0, "#f4f4f0", :tile, "Comes with a non-slip floor."),
      finish("Sea glass", 45, 720, "#8fc1b5", :tile, "Glazed by hand, with a non-slip floor."),
    ]),
    listed("Faucets and grab bars", [
      finish("Polished chrome", 10, 0, "#b9c0c7", :metal, "Lever handles that turn easily."),
      finish("Matte black", 24, 260, "#33353a", :plain, "Easy to see against pale tile."),
      finish("Brushed brass", 38, 440, "#bf9b52", :metal, "Warm, and hides water spots."),
    ]),
  ]
}

// The first option is the standard.
fn listed(name: CategoryName, finishes: [Option]) -> Category {
  var options = Map<Text, Option>()
  for position, option in finishes { options["{position}"] = option }
  Category { name, options, standard_id: "0" }
}

fn finish(
  name: OptionName,
  lead_days: LeadDays,
  extra_cost: ExtraCost,
  color: Color,
  texture: Texture,
  description: Description,
) -> Option {
  Option { name, lead_days, extra_cost, color, texture, description }
}
