// Saves a sheet on the person's device.
import icons { Icon }

pub fn save_sheet(name: Str, text: Str) {
  Files.download(Files.from_bytes("{name}.csv", "text/csv", text))
}

pub view DownloadButton(...button) {
  <button type="button" ...><Icon name={icons.download}/>"Download CSV"</button>
}
