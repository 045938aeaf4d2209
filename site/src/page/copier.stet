// The clipboard, behind a port so that a test can have it refuse.
pub port Copier {
  put(text: Str) within 1m -> copied | refused
}

pub data BrowserCopier {}

pub BrowserCopier is Copier {
  fn put(self, text: Str) -> Copier.put {
    if await Clipboard.write(text) { :copied } else { :refused }
  }
}
