@import "stet/look";

/* The green of a highway sign. */
@palette { color: #0d6b4d; gray: warm }

/* Amber always means miles that nobody was signed in for, and red always means a limit. */
:root {
  --radius: 8px;
  --signed-in: light-dark(#7f948c, #64776f);
  --confirmed: light-dark(#0f8a5f, #3fc793);
  --proposed: light-dark(#2f6fd6, #74a7f7);
  --unexplained: light-dark(#eda012, #f5b83d);
  --over: light-dark(#c5301f, #ff8a7a);
  --driving: light-dark(#35544a, #a9cbbf);
  --on-duty: light-dark(#b4c7bf, #4c635a);
  --track: light-dark(#00000010, #ffffff14);
}

[data-share="signed_in"] { --share: var(--signed-in) }
[data-share="confirmed"] { --share: var(--confirmed) }
[data-share="proposed"] { --share: var(--proposed) }
[data-share="unexplained"] { --share: var(--unexplained) }

.shell > header { padding-inline: 1rem }
.card h2 { margin: 0; font-size: 1rem }
.undo { --gap: 0; flex-wrap: nowrap }

@media print {
  .undo { display: none }
}

/* Toasts stay clear of the bar of buttons along the bottom. */
.toasts { --toasts-inset: auto 1rem 5rem auto }

/* The question before a file is opened has a line for each truck. Its title stays in view. */
dialog p { max-height: 55dvh; overflow-y: auto; white-space: pre-line }
