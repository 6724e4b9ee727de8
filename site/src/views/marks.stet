// The colors and small signs that mean the same thing all over the page.
import ../rules/plan { Section }
import ../rules/printer { Ink }

// Stepping by the golden angle keeps neighboring sections' hues far apart.
pub fn hue(section: Section) -> Int { (section.id.floor_mod(360) * 137 + 110) % 360 }

// Three overlapping inks for color, and one for black.
pub view InkMark(ink: Ink) {
  <svg class="ink-mark" viewBox="0 0 16 16" width="16" height="16" aria-hidden="true">
    match ink {
      :color => {
        <circle cx="8" cy="5.3" r="4.3" fill="#f5c400"/>
        <circle cx="4.9" cy="10.5" r="4.3" fill="#00a5e0" opacity="0.85"/>
        <circle cx="11.1" cy="10.5" r="4.3" fill="#e6338a" opacity="0.85"/>
      }
      :black => {
        <circle cx="8" cy="8" r="5.5" fill="none" stroke="currentColor" stroke-width="1.4"/>
        <path d="M8 2.5a5.5 5.5 0 0 1 0 11z" fill="currentColor"/>
      }
    }
  </svg>
}
