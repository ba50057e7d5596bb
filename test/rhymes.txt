# Each row is one rhyme, in a southern English accent. Words that are joined by a slash begin their
# last syllable alike, as "see" and "sea" do, so they don't count as rhyming with each other.
tea three be me tree knee key free he fee dundee see/sea debris chablis potpourri pedigree/degree bourgeoisie/chimpanzee v gp
two brew crew
