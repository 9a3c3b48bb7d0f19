<score-partwise version="4.0"><part-list>
