# Notes

## Open questions about the spec
- **What if content has the whole boundary at the start of a line?** RFC 2046 forbids it, and the
  spec only speaks of "most of a boundary". `--BOUNDARYx` is passed on as content, since a nested
  body's boundary often begins with the outer one. A line that goes on with a blank or with `--`,
  and then with other text, is refused, since cutting the part there would lose the rest silently.
- **Who keeps the rest of a chunk during a pause?** The server does, and pushes it again to resume.
  Otherwise the library would hold more than a possible boundary.

## Rules that must always hold
1. My file arrives byte for byte, however the body is cut into chunks, and even if it contains most
   of a boundary.
2. Content reaches the server in the push that brought it, unless it might still be a boundary.
3. A suggested file name never includes a directory.
4. A body that ends before its closing boundary is reported as incomplete, and a part that was cut
   off is never reported as ended.
5. Nothing is delivered during a pause, and nothing is lost or repeated after it.
6. Nothing more of a skipped part is delivered, and the other parts arrive as they would have.
7. No upload can crash the server, hang it or fill its memory.
