// Reads a schedule's file in the page, so that its text can be corrected as if it had been pasted.
import browser
import uploads
import ../../share/fleet

pub view ChooseFile(on.read: Text) {
  var refusal = ""

  action open(file: File) {
    restart if running

    @refusal = ""
    if Files.size(file) > fleet.max_schedule_bytes {
      @refusal = "{Files.name(file)} is over 10 MB."
    } else if await text_of(file) is some(text) and not text.has('\0') {
      await on.read(text)
    } else {
      @refusal = "{Files.name(file)} isn't text. Save it as CSV, or paste its cells."
    }
  }

  <div class="row">
    <uploads.FileButton
      accept=".csv,.tsv,.txt"
      multiple={false}
      on.files={for file in value { open(file) }}
    >
      "Choose a file"
    </uploads.FileButton>
    if not @refusal.is_empty() { <span class="danger" role="alert">{@refusal}</span> }
  </div>
}

// Excel saves its plain CSV in Windows-1252, and its "Unicode text" in UTF-16.
fn text_of(file: File) -> Text? {
  if await Files.read_text(file) is some(utf_8) { return utf_8 }

  bytes = try await Files.read_bytes(file)
  encoding = if bytes.starts_with([0xff, 0xfe]) { "utf-16le" } else { "windows-1252" }
  TextDecoder(encoding).decode(Uint8Array(bytes))
}
