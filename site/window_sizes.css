/* Every size of window at which the page changes is named here, and no other sheet has a size in a
   query. A sheet writes `@variant sideways { … }`, and the build puts the query in its place.

   Browsers can't name a query yet, so Tailwind does it. The page takes nothing else from Tailwind,
   and its theme is emptied so that it can't change Stet's look. */
@import "tailwindcss/theme";
@theme { --*: initial; }

/* The tank and its controls have three layouts, and roomy and sideways never hold together.

   Plain has no query. The tools, the tank, its words and the controls are one below another.

   Roomy floats the tools, the caption and the ending over the water. It's in toolbar.css,
   aquarium.css, performance.css and ending.css.

   Sideways is for a phone on its side, and puts the controls beside the tank. Its grid is in
   app.css, whose columns have to fit the least width here. Those same four sheets and controls.css
   each put a part in that grid.

   The two 500s have to change together. */
@custom-variant roomy (@media (min-width: 760px) and (height > 500px));
@custom-variant sideways (@media (min-width: 560px) and (height <= 500px));

/* The tools take two rows, unless the window is sideways. This has to end where roomy begins. */
@custom-variant cramped (@media (width < 760px));

/* The goal and the cards are beside the tank or below it. These two have to change together. */
@custom-variant sidebar-beside (@media (min-width: 1100px));
@custom-variant sidebar-below (@media (width < 1100px));

/* On a phone that's upright, the tanks' tabs, the controls and the diary's buttons are packed to
   fit the width, and the names on the corals are larger. */
@custom-variant narrow (@media (max-width: 600px));

/* The tank is drawn about 600 px wide or less, so the forecast's lines are thicker and its tags are
   larger. That's so in a narrow window, and in a sideways one up to 400 px high, where app.css
   makes the tank twice as wide as the height that's left for it.

   The 600 has to change with narrow's, and the whole query with `small_tank` in drawing/tags.stet,
   which a test checks. The names on the corals go by narrow alone, so they stay small on a phone
   that's on its side. Nothing depends on that. */
@custom-variant small-tank {
  @media (max-width: 600px), (max-height: 400px) { @slot; }
}

/* Stet's look has one size of its own. Up to 48rem, "How it works" shows only its icon. */
