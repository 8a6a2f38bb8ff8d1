// The code under test: a photo gallery that keeps everything in a bucket. It knows nothing of the
// fake, and works perfectly on a bucket whose reads never lag.

pub port Bucket {
  save(name: Str, contents: Str)
  load(name: Str) -> Text?
  names(folder: Str) -> List<Text>
}

pub data DeadLink { post: Text, photo: Text }

DeadLink is Shown {
  fn text(self) -> Text { "a dead link from {@post} to {@photo}" }
}

// The photo is saved first, so surely no post can link to a missing one.
pub fn publish(title: Str, photo: Str) {
  Bucket.save("photos/{title}", photo)
  Bucket.save("posts/{title}", "photos/{title}")
}

pub fn front_page() -> List<Text> fails DeadLink {
  var photos = List<Text>()
  for post in Bucket.names("posts/") {
    link = Bucket.load(post) else continue
    photos.push(Bucket.load(link) else fail DeadLink { post, photo: link })
  }

  photos
}
