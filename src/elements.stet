// Tells when "B and C" may be boron and carbon.
import ./letters { Lettered }
import ./question

const symbols = "H He Li Be B C N O F Ne Na Mg Al Si P S Cl Ar K Ca Sc Ti V Cr Mn Fe Co Ni Cu Zn "
  + "Ga Ge As Se Br Kr Rb Sr Y Zr Nb Mo Tc Ru Rh Pd Ag Cd In Sn Sb Te I Xe Cs Ba La Ce Pr Nd Pm Sm "
  + "Eu Gd Tb Dy Ho Er Tm Yb Lu Hf Ta W Re Os Ir Pt Au Hg Tl Pb Bi Po At Rn Fr Ra Ac Th Pa U Np Pu "
  + "Am Cm Bk Cf Es Fm Md No Lr Rf Db Sg Bh Hs Mt Ds Rg Cn Nh Fl Mc Lv Ts Og"

const symbol_set = Set.of(symbols.words().map(symbol => "{symbol}"))

// Whether one choice has letters that could be symbols, and another plainly is symbols.
pub fn may_be_named(choices: [Lettered]) -> Bool {
  choices.any(choice => could_be_symbols(choice))
    and choices.any(choice => is_only_symbols(choice) and not choice.is_bare())
}

// Case is ignored, since rewriting "b and c" would put it in capitals.
fn could_be_symbols(choice: Lettered) -> Bool {
  choice.letters.all(letter => symbol_set.has("{question.letter(letter.place)}"))
    and choice.is_bare()
    and not choice.follows_word_for_choice(choice.letters[0])
}

fn is_only_symbols(choice: Lettered) -> Bool {
  named = choice.words.filter(word => not word.is_among("and or nor both either neither"))
  not named.is_empty() and named.all(word => symbol_set.has(choice.text[word.start..word.end]))
}
