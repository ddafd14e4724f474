// Plans as their files have them, for both the tests and the script.
pub const northfield_csv: Str = embed "../../examples/northfield.csv"

pub const with_arm_moved = northfield_csv.replace("Arm,Robotics", "Arm,Digital Archives")

pub const header = "kind,name,parent,weight,request,minimum,ceiling,credits\n"

// The university U, its faculty F and that one's lab L, which have the ids 0 to 2, and then `rows`.
pub fn one_lab_csv(credits: Int, rows: Str = "") -> Text {
  "{header}university,U,,,,,,{credits}\nfaculty,F,U,1,,,,\nlab,L,F,1,,,,\n{rows}"
}

// The same with 10 credits, and a last column of notes, which `rows` have to have as well.
pub fn one_lab_with_notes(rows: Str) -> Text {
  one_lab_csv(10).replace("\n", ",\n").replace("credits,", "credits,notes") + rows
}

// A gets 4, as it's the first, and the others get 3.
pub const three_with_notes = one_lab_with_notes(
  "project,A,L,1,10,,,,first\nproject,B,L,1,10,,,,second\nproject,C,L,1,10,,,,third\n"
)
