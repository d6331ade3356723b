# levels
An ordered map of dated gains and losses, whose running level stays between a floor and a ceiling.
