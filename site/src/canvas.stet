import browser

// Fills a canvas with pixels of four bytes each, which have to be just enough to cover it.
pub fn show_pixels(id: Str, pixels: [u8]) {
  canvas = document.get_element_by_id(id)?.as<HTMLCanvasElement>() else return
  pen = canvas.get_context("2d") else return
  pen.put_image_data(ImageData(Uint8ClampedArray(pixels), canvas.width, sh: canvas.height), 0, 0)
}
