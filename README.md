# repetition
Sequences built from literals, concatenation, repetition and reversal, which can be indexed, sliced and counted at astronomical lengths without being expanded.
