// The example's files, and the changes to them that the tests of several modules make.

pub const scores: [u8] = embed "../examples/scores.csv"
pub const grades: [u8] = embed "../examples/grades.csv"
pub const thirds: [u8] = embed "../examples/third.csv"

// The scores and the third readings both have these.
pub const headings = "Essay,Marker,Content,Structure,Language,Style"

pub const swapped_grades = "From,Grade\n0,4\n18,5\n25,6\n32,7\n39,8\n46,9\n53,10\n"

// Returns the scores with this in place of Sanna's 7, which is the first score on line 2.
pub fn with_first_score(score: Int) -> List<u8> {
  scores.replace("E001,Sanna,7,", "E001,Sanna,{score},")
}
