// Gathers an image into the bytes of its file, for tests.
import /src/png

pub fn file_of(image: png.Image) -> List<u8> {
  var file = List<u8>()
  image.write(piece => file.extend(piece))
  file
}
