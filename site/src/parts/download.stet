// Gives the person a file, named for what it is and today's date.
import browser
import ../books

pub fn download(what: Str, extension: Str, text: Str) {
  Files.download(File([text], "coffee-{what}-{books.today()}.{extension}"))
}
