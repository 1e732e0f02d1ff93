# stress
Gives a talking toy the stress pattern of every word it knows, in about four bits a word, without storing the words.
