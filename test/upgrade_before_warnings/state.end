
3592101376 11218 16 2 5367
