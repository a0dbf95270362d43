// The clipboard, behind a port so that a test can play a browser that's slow or refuses.

pub port Copier {
  write(text: Str) keeps within forever -> copied | refused
}

pub data BrowserCopier {}

pub BrowserCopier is Copier {
  fn write(self, text: Str) -> Copier.write {
    if await Clipboard.write(text) { :copied } else { :refused }
  }
}
