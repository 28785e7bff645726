"""What runner.py knows of unittest and pytest. Its name is one that no user's file should have."""
