import ../rules/level { Level }
import ./big_night
import ./forks
import ./knives
import ./spoons

// Levels are numbered from 1, straight through the chapters.
pub data Chapter { title: Text, first: Int, last: Int }

pub const levels: List<Level> = spoons.levels + knives.levels + forks.levels + big_night.levels

pub const chapters: List<Chapter> = [
  Chapter { title: "Spoons Will Talk", first: 1, last: 6 },
  Chapter { title: "Knives Won’t", first: 7, last: 12 },
  Chapter { title: "Forked Tongues", first: 13, last: 18 },
  Chapter { title: "The Big Night", first: 19, last: 24 },
]

pub fn chapter_of(number: Int) -> Chapter? {
  chapters.first_where(chapter => chapter.first <= number <= chapter.last)
}
