// The cases that come with the page.
import ./amounts { Amount, Estate }
import ./dispute { Claimant, Dispute }

// `story` is about the claims, and stays true at any estate. `remark` is about this estate.
pub data Classic { title: Text, source: Text, story: Text, remark: Text, dispute: Dispute }

pub const all: List<Classic> = [
  three_wives(100, "The Mishnah divides this estate equally."),
  opening,
  three_wives(300, "Here the Mishnah gives 50, 100 and 150, which looks proportional."),
  Classic {
    title: "The contested garment",
    source: "Mishnah Bava Metzia 1:1",
    story: "Two hold a garment. At a worth of 100, one claims all of it, and the other half.",
    remark: "The Mishnah gives three quarters to the first, and a quarter to the second.",
    dispute: between([("“All is mine”", 100), ("“Half is mine”", 50)], 100),
  },
  Classic {
    title: "Jacob’s four sons",
    source: "Ibn Ezra, Sefer ha-Mispar",
    story: "Four sons hold deeds to 120, 60, 40 and 30: "
      + "all, a half, a third and a quarter of an estate of 120.",
    remark: "The sages he quotes give Reuben 80 5/6, by a fifth rule that isn’t among these.",
    dispute: between([("Reuben", 120), ("Simeon", 60), ("Levi", 40), ("Judah", 30)], 120),
  },
  Classic {
    title: "The bakery closes",
    source: "A made-up case",
    story: "A bakery shuts its doors, owing money to five creditors, large and small.",
    remark: "With most of the debt covered, the Talmud’s rule turns toward the large claims.",
    dispute: between(
      [
        ("Egg farm", 2_000), ("Apprentice", 6_000), ("Flour mill", 12_000), ("Landlord", 20_000),
        ("Bank", 40_000),
      ],
      60_000,
    ),
  },
]

// The page opens on the case that puzzled readers the longest.
pub const opening: Classic =
  three_wives(200, "The Mishnah gives 50, 75 and 75, which puzzled readers for centuries.")

fn three_wives(estate: Estate, remark: Str) -> Classic {
  Classic {
    title: "The three wives",
    source: "Mishnah Ketubot 10:4",
    story: "A man dies, owing his three wives marriage contracts of 100, 200 and 300 zuz.",
    remark,
    dispute: between([("First wife", 100), ("Second wife", 200), ("Third wife", 300)], estate),
  }
}

fn between(claims: [(Str, Amount)], estate: Estate) -> Dispute {
  claimants = claims.map(((name, amount)) => Claimant { name, amount })
  Dispute.of(claimants, estate) else panic("a classic case can't be divided")
}
