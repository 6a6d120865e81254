// How the pen puts a review together. To add or change a line, start at proofreading.tests.
import ../rules/players { play }
import ../rules/samples { guest_who, said }
import ../rules/stays { stay }

test "a guest who was lied to quotes the lie, and one who loved it tells of a joy" {
  read = [said(:deny, :towels, day: 0)]
  posts = write_all([
    Review(stay(guest_who(:loathes), 0, read, [])),
    Review(stay(guest_who(:loves), 0, [], [])),
  ])
  expect posts[0].title == "Do not believe the replies"
  expect posts[0].paragraphs[0]
    == "Here is the management on the towels: “there are no towels on our loungers”. "
      + "I spent a week sunbathing upright, beside twelve towels having a lovely time. The management is lying to you."
  expect posts[1].paragraphs[0].starts_with("I took lounger three")
}

test "a guest who never read of the gulls, and came after they had gone, doesn't bring them up" {
  newcomer = Guest { ..guest_who(:minds), stumbles_on: [] }
  for post in write_all(List.filled(3, Review(stay(newcomer, 1, [], [:gulls])))) {
    words = "{post.title} {post.paragraphs.join(" ")}"
    expect (words, words.contains("gull") or words.contains("feared")) == (words, false)
  }
}

test "later reviews don't change the words of earlier ones" {
  reviews = play(3, [(:tradition, :towels)]).reviews()
  expect write_all(reviews)[..9] == write_all(reviews[..9])
}
