// Brings the album up to date with what an older version of the page saved.
import ./album
import ./tale

// This tab's morning may have been saved before the album kept pastimes.
task catch_the_album_up {
  if tale.today is some(today) { album.add_pastimes(today) }
}
