"""Has Chromium lay out drawings with this machine's fonts, and reads back where each letter is.

Positions are in pixels from the sheet's left edge.
"""
import collections
import html
import json
import pathlib
import re
import shutil
import subprocess
import tempfile
import unicodedata

Letter = collections.namedtuple("Letter", "char left right")
Line = collections.namedtuple("Line", "letters left right")  # A text, and the room that it has.
CHROMIUM = shutil.which("chromium")
ROUNDING = 0.5

# A text has the room of its tag, or else all that's left before the next in its row, or the sheet's edge.
MEASURE = """
const span = (element, box) => {
  const {e} = element.getCTM();
  return [e + box.x, e + box.x + box.width];
};
const lineOf = text => {
  let at = 0;
  const letters = [...text.textContent].map(char => {
    at += char.length;
    return [char, ...span(text, text.getExtentOfChar(at - char.length))];
  });
  const box = text.closest('.tag')?.querySelector('rect'), next = text.nextElementSibling;
  if (box) return [letters, ...span(box, box.getBBox())];
  if (next?.matches('.number')) return [letters, 0, span(next, next.getBBox())[0]];
  return [letters, 0, text.ownerSVGElement.width.baseVal.value];
};
document.body.textContent = JSON.stringify(
  [...document.querySelectorAll('svg')].map(svg => [...svg.querySelectorAll('text')].map(lineOf)));
"""


def visible(text):
    return "".join(char for char in text if unicodedata.category(char) != "Cf")


def lay_out(drawings, font=None):
    """Returns the lines of each SVG, without their hidden characters. `font` overrides the drawing's."""
    style = f"<style>text {{ font-family: {font} !important }}</style>" if font else ""
    with tempfile.TemporaryDirectory() as folder:
        page = pathlib.Path(folder, "page.html")
        page.write_text(f"<!doctype html><meta charset=utf-8>{style}{''.join(drawings)}<script>{MEASURE}</script>", "utf-8")
        options = ["--headless", "--no-sandbox", "--disable-gpu", "--disable-background-networking", "--dump-dom"]
        ran = subprocess.run(
            [CHROMIUM, *options, f"--user-data-dir={folder}/profile", page.as_uri()],
            capture_output=True, encoding="utf-8", timeout=120, check=True,
        )
    return [
        [
            Line([Letter(*letter) for letter in letters if visible(letter[0])], left, right)
            for letters, left, right in lines
        ]
        for lines in json.loads(html.unescape(re.search("<body>(.*)</body>", ran.stdout)[1]))
    ]


def text_of(letters):
    return "".join(letter.char for letter in letters)


def pieces_of(line, ids):
    """Splits a line into its ids, each of which is one piece, and its other letters."""
    pieces, text = [], text_of(line.letters)
    any_id = "|".join(map(re.escape, sorted(ids, key=len, reverse=True)))
    for found in re.finditer(rf"(?<!\S)(?:{any_id})(?=[:),]?(?!\S))|.", text):
        letters = line.letters[found.start() : found.end()]
        pieces.append(Letter(found[0], min(each.left for each in letters), max(each.right for each in letters)))
    return pieces


def faults(line, ids):
    """Returns what would keep an installer from reading the line from left to right."""
    found, pieces, text = [], pieces_of(line, ids), text_of(line.letters)
    if not all(line.left <= piece.left and piece.right <= line.right for piece in pieces):
        found.append(f"{text} overruns its room")
    if any(before.right > after.left + ROUNDING for before, after in zip(pieces, pieces[1:])):
        found.append(f"{text} is out of order")
    if any(piece.char.isdigit() and piece.right - piece.left < 3 for piece in pieces):
        found.append(f"{text} has a figure that's too thin to read")
    return found
