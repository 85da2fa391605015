stet 56 sha384:658c0ceddce032c2ec93ad0d6c2df790ca35b82e3f3ce2910de0543e517042ed50e513aa28f6096ac7d51be6bb79e9c1

// The sites that the page may load from or send to. It checks each address against this as it runs (stet doc NEEDS, Pages).
limits site
  may connect to self
  // The page has one story, so no handler or view can make a fresh night to show in its place.
  only site/src/bookmark, site/src/diary may use site/src/story.Story.new
  only site/src/diary may use site/src/story.Story.replay
  only site/src/bookmark may use site/src/diary.stet
  only site/src/diary may use site/src/locker.stet
  only site/src/story may use site/src/night.Night.new
  only site/src/story may use site/src/night.Night.replay
  // Its seven functions have claims about what they do to the story, and an eighth would need its own.
  only site/src/bookmark may use site/src/bookmark.stet except site/src/bookmark.so_far, site/src/bookmark.catch_up, site/src/bookmark.choose, site/src/bookmark.dare, site/src/bookmark.hold, site/src/bookmark.turn_on_light, site/src/bookmark.spend, site/src/bookmark.start_over

ui site/
