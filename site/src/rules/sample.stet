// The plan that a first visit shows. It isn't ready: prom comes after the last deadline, and the
// spring sections are spread over more signatures than the final shipment takes.
import ./calendar { day }
import ./plan { Plan, Section }

pub const first_plan = Plan {
  signatures: 10,
  paper: :gloss,
  binding: :hardcover,
  copies: 400,
  delivery: :may_31,
  budget: 19_500,
  sections: [
    Section { id: 1, name: "Opening", pages: 5, ink: :color, photos_on: day("2026-09-11") },
    Section { id: 2, name: "Homecoming", pages: 8, ink: :color, photos_on: day("2026-10-17") },
    Section { id: 3, name: "Student life", pages: 16, ink: :color, photos_on: day("2027-01-29") },
    Section { id: 4, name: "Prom", pages: 6, ink: :color, photos_on: day("2027-05-01") },
    Section { id: 5, name: "Seniors", pages: 22, ink: :color, photos_on: day("2026-11-20") },
    Section { id: 6, name: "Spring musical", pages: 6, ink: :color, photos_on: day("2027-03-20") },
    Section { id: 7, name: "Underclass", pages: 26, ink: :black, photos_on: day("2026-10-02") },
    Section { id: 8, name: "Faculty", pages: 8, ink: :black, photos_on: day("2026-10-09") },
    Section { id: 9, name: "Clubs", pages: 16, ink: :black, photos_on: day("2027-02-19") },
    Section { id: 10, name: "Fall sports", pages: 10, ink: :color, photos_on: day("2026-11-14") },
    Section { id: 11, name: "Winter sports", pages: 10, ink: :color, photos_on: day("2027-02-27") },
    Section { id: 12, name: "Spring sports", pages: 12, ink: :color, photos_on: day("2027-04-17") },
    Section { id: 13, name: "Ads & index", pages: 11, ink: :black, photos_on: day("2027-03-26") },
  ],
}
