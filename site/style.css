@import "stet/look";

@palette { color: #0f766e; gray: warm }

:root {
  --radius: 10px;
  font-variant-numeric: tabular-nums;
}

.columns { --gap: 2.5rem; }
.badge { letter-spacing: 0; }

/* Each kind of hours has one color, in the charts and everywhere else. */
:root {
  --expired: light-dark(#e8a013, #f0b541);
}

.layer-monthly { --layer: light-dark(#8ad8ca, #2f8f83); }
.layer-rollover { --layer: light-dark(#2a9d8f, #6fd6c6); }
.layer-prepaid { --layer: light-dark(#8f94e3, #7379d6); }
.layer-expired { --layer: var(--expired); }
.layer-extra { --layer: light-dark(#e5484d, #f2666a); }

.swatch {
  display: inline-block;
  flex: none;
  width: 0.7rem;
  height: 0.7rem;
  border-radius: 3px;
  background: var(--layer);
  print-color-adjust: exact;
}

/* A link that makes the whole of its card clickable. */
a.cover {
  color: inherit;
  text-decoration: none;

  &::after { content: ""; position: absolute; inset: 0; z-index: 1; }
}

dialog.form-dialog { width: min(36rem, 100%); }

/* A question's detail is one text, which may have several paragraphs. */
dialog p { white-space: pre-line; }

/* Form fields, side by side where there's room. */
.fields {
  display: grid;
  grid-template-columns: repeat(auto-fit, minmax(min(13rem, 100%), 1fr));
  gap: 1rem;
  align-items: start;
}

.fields.three { grid-template-columns: repeat(auto-fill, minmax(min(9rem, 45%), 1fr)); align-items: end; }

/* A printed statement goes to a client, so it has none of the page's own frame. */
@media print {
  .shell > header { display: none; }
}
