@import "stet/look";
@import "./styles/book.css";
@import "./styles/plans.css";
@import "./styles/chapters.css";
@import "./styles/handouts.css";
@import "./styles/print.css";

@palette { color: #8c2f1f; gray: warm }

/* Paper and ink. The page is a book, so it stays light whatever the device prefers. */
.book {
  --paper: #f5ecd5;
  --ink: #2d2419;
  --rubric: #8c2f1f;
  --background: #f5ecd5;
  --foreground: #2d2419;
  --card: #fbf5e4;
  --popover: #fbf5e4;
  --muted: #ece0c2;
  --accent: #e2d2a9;
  --secondary: #e8dab6;
  --muted-foreground: #64543d;
  --border: #c6b48c;
  --input: #82704f;
  --primary-text: #8c2f1f;
  color: var(--ink);
}

:root {
  --radius: 2px;
  --font-size: 17px;
  --font-sans: "Iowan Old Style", "Palatino Linotype", Palatino, "Book Antiqua", "Liberation Serif", serif;
  --font-heading: var(--font-sans);
}
